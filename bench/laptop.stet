// Invents the rules that a laptop's system ships with, and the devices that it may meet, in the
// proportions of a real one.

import random

import drivermatch { Rule }

pub table Bus | percent: Int | vendor_count: Int {
  pci         | 35           | 600
  usb         | 35           | 1200
  device_tree | 15           | 300
  acpi        | 10           | 120
  dmi         | 5            | 60
}

// What a rule is for. Its text, and that of a device which it matches, are made from these numbers.
data Product { bus: Bus, vendor: u16, model: u16, scope: Scope }

// A rule names one model, a range of 256, one maker's version of a model, or a class of any vendor.
type Scope = model | range | version | class

pub type Laptop { pub readonly rules: List<Rule>, products: List<Product>, rng: random.Rng }

// Most drivers have a few rules, and some have hundreds. They have ten on average.
pub fn Laptop.new(rule_count: Size) -> Laptop {
  var laptop = Laptop { rules: [], products: [], rng: random.new(2027) }
  for bus in Bus.all {
    end = laptop.rules.size + rule_count * bus.percent / 100
    while laptop.rules.size < end { laptop.add_driver(bus, room: end - laptop.rules.size) }
  }

  laptop
}

fn Laptop.add_driver(edit self, bus: Bus, room: Int) {
  name = "{word(edit @rng, 3, 8)}_{word(edit @rng, 2, 6)}"
  size = if @rng.below(70) == 0 { @rng.between(100, 600) } else { @rng.between(1, 9) }
  first = @products.size
  var vendor = @any_vendor(bus)
  for _ in 0..min(size, room) {
    if @rng.below(8) == 0 { vendor = @any_vendor(bus) }
    var product = Product { bus, vendor, model: u16(@rng.below(1 << 16)), scope: @any_scope(bus) }

    // Some products have two or three drivers.
    if first > 0 and @rng.below(12) == 0 {
      earlier = @products[@rng.between(max(0, first - 200), first - 1)]
      if earlier.bus == bus and earlier.scope is not :class {
        product = Product { ..earlier, scope: product.scope }
      }
    }

    @rules.push(Rule { pattern: product.pattern(), driver: name })
    @products.push(product)
  }
}

// A few vendors own many of the rules.
fn Laptop.any_vendor(edit self, bus: Bus) -> u16 {
  u16(F64(bus.vendor_count + 1).pow(@rng.float()).to_int_clamped(1, bus.vendor_count))
}

fn Laptop.any_scope(edit self, bus: Bus) -> Scope {
  if bus is not :pci | :usb { return :model }
  match @rng.below(100) {
    0 => :class
    1..=2 => :range
    3..=12 => :version
    else => :model
  }
}

pub fn Laptop.any_driver(edit self) -> Text { @rules[@rng.below(@rules.size)].driver }

// About a third of the devices are of a model that no rule was written for.
pub fn Laptop.any_identity(edit self) -> Text {
  var product = @products[@rng.below(@products.size)]
  if @rng.below(100) < 34 {
    return Product { ..product, model: u16(@rng.below(1 << 16)) }.identity(edit @rng, none)
  }

  product.identity(edit @rng, if product.scope is :class { product.model } else { none })
}

fn Product.pattern(self) -> Text {
  (vendor, model) = (@vendor_id(), hex(@model, 4))
  (class, subclass, interface) = class_of(@model)
  match (@bus, @scope) {
    (:pci, :model) => "pci:v0000{vendor}d0000{model}sv*sd*bc*sc*i*"
    (:pci, :range) => "pci:v0000{vendor}d0000{model[..2]}??sv*sd*bc*sc*i*"
    (:pci, :version) => "pci:v0000{vendor}d0000{model}sv0000{@version()}sd*bc*sc*i*"
    (:pci, :class) => "pci:v*d*sv*sd*bc{class}sc{subclass}i{interface}*"
    (:usb, :model) => "usb:v{vendor}p{model}d*dc*dsc*dp*ic*isc*ip*in*"
    (:usb, :range) => "usb:v{vendor}p{model[..2]}??d*dc*dsc*dp*ic{class}isc{subclass}ip*in*"
    (:usb, :version) => "usb:v{vendor}p{model}d*dc*dsc*dp*ic{class}isc{subclass}ip*in*"
    (:usb, :class) => "usb:v*p*d*dc*dsc*dp*ic{class}isc{subclass}ip{interface}in*"
    (:device_tree, _) => "of:N*T*C{@maker()},{@part()}"
    (:acpi, _) => "acpi*:{@firmware_id()}:*"
    (:dmi, _) => "dmi*:svn*{@brand()}*:pn*{@model_name()}*:*"
  }
}

fn Product.identity(self, edit rng: random.Rng, claimed_class: u16?) -> Text {
  (vendor, model) = (@vendor_id(), hex(@model, 4))
  needs_class = @bus is :usb and @scope is not :model
  (class, subclass, interface) =
    class_of(claimed_class else if needs_class { @model } else { u16(rng.below(1 << 16)) })
  serial = hex(rng.below(1 << 16), 4)
  match @bus {
    :pci => "pci:v0000{vendor}d0000{model}sv0000{@version()}sd0000{serial}"
      + "bc{class}sc{subclass}i{interface}"
    :usb => "usb:v{vendor}p{model}d{serial}dc{hex(rng.below(3), 2)}dsc00dp{hex(rng.below(2), 2)}"
      + "ic{class}isc{subclass}ip{interface}in{hex(rng.below(4), 2)}"
    :device_tree => "of:N{word(edit rng, 3, 12)}T(null)C{@maker()},{@part()}"
    :acpi => "acpi:{@firmware_id()}:PNP0C{hex(rng.below(16), 2)}:"
    :dmi => "dmi:bvn{@brand()}:bvrN{serial}ET{rng.below(99)}W(1.{rng.below(99)}):bd01/07/2027:"
      + "br1.{rng.below(99)}:efr1.{rng.below(20)}:svn{@brand()}Inc.:pn{@model_name()}Gen2:"
      + "pvr{word(edit rng, 4, 14)}:rvn{@brand()}:rn20{serial}:rvrSDK0J{serial}WIN:"
      + "cvn{@brand()}:ct10:cvrNone:skuMT_{serial}_BU:"
  }
}

fn Product.vendor_id(self) -> Text { hex(Int(@vendor) * 40_503 % (1 << 16), 4) }
fn Product.version(self) -> Text { hex(0x1000 + Int(@model) % 40 * 97, 4) }
fn Product.maker(self) -> Text { name_of(@vendor, 2, 9) }
fn Product.brand(self) -> Text { name_of(1000 + Int(@vendor), 3, 9).upper_ascii() }
fn Product.part(self) -> Text { "{name_of(@model, 2, 4)}{@model % 9000}" }

fn Product.firmware_id(self) -> Text {
  "{name_of(2000 + Int(@vendor), 3, 4).upper_ascii()}{hex(@model, 4)}"
}

fn Product.model_name(self) -> Text {
  series = name_of(3000 + 8 * Int(@vendor) + Int(@model) % 8, 4, 8)
  "{series[..1].upper_ascii()}{series[1..]}{@model / 8}"
}

fn class_of(code: u16) -> (Text, Text, Text) {
  (hex(code % 20, 2), hex(code / 20 % 12, 2), hex(code / 240 % 8, 2))
}

fn hex(number: Int, digits: Size) -> Text { number.hex(digits).upper_ascii() }

fn name_of(number: Int, min_size: Size, max_size: Size) -> Text {
  var rng = random.new(number)
  word(edit rng, min_size, max_size)
}

fn word(edit rng: random.Rng, min_size: Size, max_size: Size) -> Text {
  List.filled_by(rng.between(min_size, max_size), _ => u8('a' + rng.below(26))).into_text_lossy()
}
