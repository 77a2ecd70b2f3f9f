// Saved shows for the tests to start from. They're literal text, and must never come from the
// program's own encoder, or they'd change with it and no longer show that older files open.
import server/scenarios { write_file }

pub const no_answer = `{"wishes":[],"is_final":false}`

// Bob has listed Harbour for the south wall.
pub const harbour_entry = `{"painter":1,"revisions":[{"from_turn":0,"work":{"title":"Harbour",`
  + `"canvas":"120x90","wishes":[{"wall":1,"left":0,"right":400,"height":250}],`
  + `"or_nearest":false}}]}`

// Each field is a piece of turns.json. Without `entries`, it has the form of the first version.
pub data SavedShow {
  painters: List<Text> = [`"Ann"`, `"Bob"`, `"Cy"`],
  first_deadline: Text = "2099-03-01T18:00:00.000Z",
  turn_time: Text = "86400",
  answers: List<Text>,           // one for each turn, which also gives the number of rounds
  outcomes: List<Text>? = none,  // by default, every turn is waiting
  entries: List<Text> = [],
}

pub fn SavedShow.text(self) -> Text {
  outcomes = @outcomes else List<Text>.filled(@answers.size, `"waiting"`)
  lists = if @entries.is_empty() { "" } else { `,"entries":[` + @entries.join(",") + `]` }
  `{"show":{"walls":["north:600x300","south:400x250"],"painters":[`
    + @painters.join(",")
    + `],"rounds":`
    + "{@answers.size / @painters.size}"
    + `,"gap":10,"standard_canvas":"80x60","first_deadline":"`
    + @first_deadline
    + `","turn_time":`
    + @turn_time
    + `},"answers":[`
    + @answers.join(",")
    + `],"outcomes":[`
    + outcomes.join(",")
    + `],"overdue_count":0`
    + lists
    + `}`
}

pub fn SavedShow.write(self) { write_file("show/turns.json", @text() + "\n") }

pub fn no_answers(count: Size) -> List<Text> { List.filled(count, no_answer) }
