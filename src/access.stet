// Who may do what. The server is for one team, so every member may see all of its data.
import json { Json }

// The owner is an administrator who can also remove other administrators.
pub table Role  | rank: Int {
  member        | 0
  administrator | 1
  owner         | 2
}

pub Role is Json
