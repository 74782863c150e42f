// The surface and the minerals are owned separately. Where an estate is optional, none stands for
// both of them.
pub type Estate = surface | minerals

// Whether a share or a reservation that names `named` applies in the estate.
pub fn covers(named: Estate?, estate: Estate?) -> Bool { named is none or named == estate }

pub fn heading(text: Str, estate: Estate?) -> Text {
  if estate is some(one) { "{text} ({one.name})" } else { text }
}
