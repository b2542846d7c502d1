import json { Json }
import time { Date }

// The days that count toward the children's hours. Both ends are included.
pub data Term { name: Text, first: Date, last: Date } where first <= last

Term is Json

pub fn Term.has(self, day: Date) -> Bool { @first <= day <= @last }

pub fn Term.is_before(self, other: Term) -> Bool { @last < other.first }

pub fn Term.days(self) -> Int { time.days_between(@first, @last) + 1 }

// How many of the term's days are over when `day` begins.
pub fn Term.days_before(self, day: Date) -> Int { time.days_between(@first, day).clamp(0, @days()) }
