// The publisher's staff. They're called people here, since a staff is also a line of music.
import json { Json }

pub type Role = proofreader | engraver | editor
pub Role is Json

pub data Person { name: Text, role: Role }
