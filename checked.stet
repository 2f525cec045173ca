// Sums and differences that say when they don't fit. Addable's own + and - would panic.

// A number whose sum or difference is none if the type can't hold it.
pub trait Checked: Addable reads, builds {
  pure plus(self, other: Self) -> Self?
  pure minus(self, other: Self) -> Self?

  // An integer's value with no limit, so that a claim on generic code can speak of an exact total.
  spec as_integer(self) -> Int? { none }
}

u8 is Checked {
  fn plus(self, other: Self) -> Self? { @checked_add(other) }
  fn minus(self, other: Self) -> Self? { @checked_sub(other) }
  spec fn as_integer(self) -> Int? { self }
}

u16 is Checked {
  fn plus(self, other: Self) -> Self? { @checked_add(other) }
  fn minus(self, other: Self) -> Self? { @checked_sub(other) }
  spec fn as_integer(self) -> Int? { self }
}

u32 is Checked {
  fn plus(self, other: Self) -> Self? { @checked_add(other) }
  fn minus(self, other: Self) -> Self? { @checked_sub(other) }
  spec fn as_integer(self) -> Int? { self }
}

u64 is Checked {
  fn plus(self, other: Self) -> Self? { @checked_add(other) }
  fn minus(self, other: Self) -> Self? { @checked_sub(other) }
  spec fn as_integer(self) -> Int? { self }
}

i8 is Checked {
  fn plus(self, other: Self) -> Self? { @checked_add(other) }
  fn minus(self, other: Self) -> Self? { @checked_sub(other) }
  spec fn as_integer(self) -> Int? { self }
}

i16 is Checked {
  fn plus(self, other: Self) -> Self? { @checked_add(other) }
  fn minus(self, other: Self) -> Self? { @checked_sub(other) }
  spec fn as_integer(self) -> Int? { self }
}

i32 is Checked {
  fn plus(self, other: Self) -> Self? { @checked_add(other) }
  fn minus(self, other: Self) -> Self? { @checked_sub(other) }
  spec fn as_integer(self) -> Int? { self }
}

Int is Checked {
  fn plus(self, other: Self) -> Self? { @checked_add(other) }
  fn minus(self, other: Self) -> Self? { @checked_sub(other) }
  spec fn as_integer(self) -> Int? { self }
}

i128 is Checked {
  fn plus(self, other: Self) -> Self? { @checked_add(other) }
  fn minus(self, other: Self) -> Self? { @checked_sub(other) }
  spec fn as_integer(self) -> Int? { self }
}

F32 is Checked {
  fn plus(self, other: Self) -> Self? { self + other }
  fn minus(self, other: Self) -> Self? { self - other }
}

F64 is Checked {
  fn plus(self, other: Self) -> Self? { self + other }
  fn minus(self, other: Self) -> Self? { self - other }
}

// A Duration's own + and - would clamp.
Duration is Checked {
  fn plus(self, other: Self) -> Self? { Duration.checked_from_micros(@micros() + other.micros()) }
  fn minus(self, other: Self) -> Self? { Duration.checked_from_micros(@micros() - other.micros()) }
}

every Decimal is Checked {
  fn plus(self, other: Self) -> Self? { Self.units(try @units.checked_add(other.units)) }
  fn minus(self, other: Self) -> Self? { Self.units(try @units.checked_sub(other.units)) }
}

// A distinct number fits if the number beneath it does.
every wrapper of Checked is Checked {
  fn plus(self, other: Self) -> Self? {
    Self { for part => try self[part].plus(other[part]) } catch _ { none }
  }

  fn minus(self, other: Self) -> Self? {
    Self { for part => try self[part].minus(other[part]) } catch _ { none }
  }
}
