// How the speaker is taking it, and what he has to say.

pub type Mood = smug | wary | frantic | resigned

pub table mood_with(open_exits: Size) -> Mood {
  0    => :frantic
  1    => :wary
  else => :smug
}

const smug_remarks: List<Text> = [
  "I am deeply honored, and I am leaving.",
  "I regret that I have a prior engagement.",
  "I refer the ushers to the exit I took some moments ago.",
  "Surely there is somebody better qualified?",
  "I only stood for a bet.",
  "Do carry on without me.",
  "The motion is carried. I shall not be.",
]

const wary_remarks: List<Text> = [
  "One door is all that a gentleman requires.",
  "Is it me, or is it getting crowded in here?",
  "I move that we adjourn. Briskly.",
  "Could we not refer this to a committee?",
  "I have a note from my mother.",
]

const frantic_remarks: List<Text> = [
  "Point of order! Point of order!",
  "I demand a recount!",
  "I am not the Speaker. I came about the drains.",
  "Mind the wig! Mind the wig!",
]

const resigned_remarks: List<Text> = [
  "Order! Order! Oh, I rather like this.",
  "I submit myself to the will of the House.",
  "It is, I admit, a very comfortable chair.",
]

// The same `cue` always gives the same remark, so taking back a turn takes back his words too.
pub fn remark(mood: Mood, cue: Size) -> Text {
  remarks = match mood {
    :smug => smug_remarks
    :wary => wary_remarks
    :frantic => frantic_remarks
    :resigned => resigned_remarks
  }

  remarks[cue % remarks.size]
}
