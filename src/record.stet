// A stored number, in each of the forms that the levels of the `format` feature give it.
import ./features { Level }

pub const max_value = 65535

pub type Value = Int where 0 <= it <= max_value

type Form = digits(Text) | binary(high: u8, low: u8) | checked(high: u8, low: u8, parity: u8)

pub type Record { form: Form }
  claim if @form is :digits(text) { text.to_int() is some(number) and 0 <= number <= max_value }
  claim if @form is :checked(high, low, parity) { parity == high ^ low }

pub fn Record.new(value: Value, format: Level) -> Record {
  claim result.value() == value
  claim result.format() == format

  high = u8(value / 256)
  low = u8(value % 256)
  form: Form = match format {
    1 => :digits("{value}")
    2 => :binary(high, low)
    else => :checked(high, low, high ^ low)
  }

  Record { form }
}

// The level of `format` that software needs in order to read this record.
pub fn Record.format(self) -> Level {
  match @form {
    :digits(_) => 1
    :binary(_, _) => 2
    :checked(_, _, _) => 3
  }
}

pub fn Record.value(self) -> Value {
  claim never panics

  match @form {
    :digits(text) => {
      number = text.to_int() else panic("Record.new wrote digits")
      Value.of(number) else panic("Record.new wrote a value")
    }
    :binary(high, low) => Int(high) * 256 + low
    :checked(high, low, parity) => {
      if parity != high ^ low { panic("Record.new wrote the check byte") }
      Int(high) * 256 + low
    }
  }
}
