import drivermatch { Rule }

import ./v1/packing

// Images in the first format are no longer written, but have to give the same answers.
pub type Format = first | current

pub fn Format.pack(self, rules: [Rule]) -> List<u8> {
  match self {
    :first => packing.pack(rules)
    :current => drivermatch.pack(rules)
  }
}
