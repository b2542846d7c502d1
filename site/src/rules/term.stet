import json { Json }
import time { Date }

// The days that count toward the children's hours. Both ends are included.
pub data Term { name: Text, first: Date, last: Date } where first <= last

Term is Json

pub fn Term.has(self, day: Date) -> Bool { @first <= day <= @last }
