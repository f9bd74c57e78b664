// Helpers that several modules' tests use.
import ./area { Area }

pub fn area_at(path: Str) -> Area { Area.read(path) else panic("{path} isn't an area") }
