// The dialog that's open over the level, if there is one.

pub type Overlay = levels | workshop | showroom | help

pub var shown: Overlay? = none

pub fn show(overlay: Overlay) { @shown = overlay }

pub fn close() { @shown = none }
