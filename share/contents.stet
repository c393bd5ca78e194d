// What a survey says about a home. An approval covers all of this.
import ./roof { Roof }
import ./standard { Standard }

pub type Address = Text
  where not it.is_blank() and it.char_count() <= 120, "Enter an address of up to 120 characters."

pub type Note = Text where it.char_count() <= 1_000, "Keep this to 1,000 characters."

pub data Home { address: Address, notes: Note = "" }

// A survey has its own copy of the standard, so an approved drawing stays as the designer saw it.
pub data Contents { home: Home, roof: Roof, standard: Standard }
