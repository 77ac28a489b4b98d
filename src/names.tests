import ./image_helpers { image_of }
import ./name_index { find_driver }

test "a driver is found by its whole name, in byte order" {
  names: List<Str> = ["", "Snd", "snd", "snd_hda", "écran"]
  bytes = image_of(names[..each(0..=5)])
  image = Image.open(bytes)
  for driver, name in names {
    expect find_driver(image, name)
      == if driver < image.header.driver_count { u32(driver) } else { none }
  }

  expect find_driver(image, "sn") is none
}

test "a name that's outside the image or isn't text is refused" {
  var bytes = image_of(["a"])
  bytes[each(24, 28, 32)] = 0xff
  image = Image.open(bytes)
  expect driver_name(image, 0) fails Damaged {}
}
