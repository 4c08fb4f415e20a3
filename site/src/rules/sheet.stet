// A run together with what's on its keypad. They're saved as one, so a sight that's half keyed, or
// that was taken back, outlasts a reload.
import json { Json }
import ./entry { Entry }
import ./run { Run }

pub data Sheet { key id: Int, run: Run, entry: Entry = Entry() }
pub Sheet is Json
