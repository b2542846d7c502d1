// Each kind of record has its own type of id, so that one can't be passed in place of another.
import json { Json }

pub type ChildId = distinct Int
pub type TopicId = distinct Int
pub type LessonId = distinct Int
pub type TermId = distinct Int

ChildId is Json
TopicId is Json
LessonId is Json
TermId is Json
