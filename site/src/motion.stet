// Whether this person has asked their device for less animation.
pub fn is_reduced() -> Bool { Window.matches_media("(prefers-reduced-motion: reduce)") }
