import json { Json }

pub table Subject | label: Str {
  maths           | "Maths"
  english         | "English"
  science         | "Science"
  geography       | "Geography"
  history         | "History"
  languages       | "Languages"
  arts            | "Arts"
  health          | "Health"
}

Subject is Json
