// What can go wrong with an image, in opening it, in reading it and in writing it.

must not panic

pub type BadImage = unknown_format | wrong_size(Size) | impossible_header

BadImage is Shown {
  fn text(self) -> Text {
    match self {
      :unknown_format => "this isn't a driver image, or is one in another format"
      :wrong_size(size) => "the driver image should have {size} bytes"
      :impossible_header => "the driver image's header is damaged"
    }
  }
}

// The image's bytes contradict each other.
pub data Damaged {}

Damaged is Shown {
  fn text(self) -> Text { "the driver image is damaged" }
}

// The image would outgrow its 32-bit offsets.
pub data TooLarge {}
