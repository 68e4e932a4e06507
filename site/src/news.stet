// What the page remembers of the last moments, so that it can show them for longer than a tick.
import ./rules/room { Point }
import ./rules/shift { Happening }

// Something that has just happened, and where her hand was then.
pub data News { key id: Int, happening: Happening, tick: Int, hand: Point }
