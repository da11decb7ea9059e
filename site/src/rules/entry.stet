// What the logbook writes down for one scrap: which it was, and how it ended.
import json { Json }

// A scrap isn't known by its place in the list, since another takes that if its entry is lost.
pub type ScrapId = distinct Int
pub ScrapId is Json

pub type End = caught | missed
pub End is Json
