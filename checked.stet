// Sums and differences that say when they don't fit. Addable's own + and - would panic.

// A number whose sum or difference is none if the type can't hold it.
pub trait Checked: Addable reads, builds {
  pure plus(self, other: Self) -> Self?
  pure minus(self, other: Self) -> Self?
}

u8 is Checked {
  fn plus(self, other: Self) -> Self? { @checked_add(other) }
  fn minus(self, other: Self) -> Self? { @checked_sub(other) }
}

u16 is Checked {
  fn plus(self, other: Self) -> Self? { @checked_add(other) }
  fn minus(self, other: Self) -> Self? { @checked_sub(other) }
}

u32 is Checked {
  fn plus(self, other: Self) -> Self? { @checked_add(other) }
  fn minus(self, other: Self) -> Self? { @checked_sub(other) }
}

u64 is Checked {
  fn plus(self, other: Self) -> Self? { @checked_add(other) }
  fn minus(self, other: Self) -> Self? { @checked_sub(other) }
}

i8 is Checked {
  fn plus(self, other: Self) -> Self? { @checked_add(other) }
  fn minus(self, other: Self) -> Self? { @checked_sub(other) }
}

i16 is Checked {
  fn plus(self, other: Self) -> Self? { @checked_add(other) }
  fn minus(self, other: Self) -> Self? { @checked_sub(other) }
}

i32 is Checked {
  fn plus(self, other: Self) -> Self? { @checked_add(other) }
  fn minus(self, other: Self) -> Self? { @checked_sub(other) }
}

Int is Checked {
  fn plus(self, other: Self) -> Self? { @checked_add(other) }
  fn minus(self, other: Self) -> Self? { @checked_sub(other) }
}

i128 is Checked {
  fn plus(self, other: Self) -> Self? { @checked_add(other) }
  fn minus(self, other: Self) -> Self? { @checked_sub(other) }
}

F32 is Checked {
  fn plus(self, other: Self) -> Self? { self + other }
  fn minus(self, other: Self) -> Self? { self - other }
}

F64 is Checked {
  fn plus(self, other: Self) -> Self? { self + other }
  fn minus(self, other: Self) -> Self? { self - other }
}

// A Duration's own + and - would clamp.
Duration is Checked {
  fn plus(self, other: Self) -> Self? { Duration.checked_from_micros(@micros() + other.micros()) }
  fn minus(self, other: Self) -> Self? { Duration.checked_from_micros(@micros() - other.micros()) }
}

every Decimal is Checked {
  fn plus(self, other: Self) -> Self? { Self.units(try @units.checked_add(other.units)) }
  fn minus(self, other: Self) -> Self? { Self.units(try @units.checked_sub(other.units)) }
}

// A distinct number fits if the number beneath it does.
every wrapper of Checked is Checked {
  fn plus(self, other: Self) -> Self? {
    Self { for part => try self[part].plus(other[part]) } catch _ { none }
  }

  fn minus(self, other: Self) -> Self? {
    Self { for part => try self[part].minus(other[part]) } catch _ { none }
  }
}
