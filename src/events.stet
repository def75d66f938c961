// What the dispatcher tells the outside world. Patches and telescopes go by their names here.

pub type Event =
  | assigned(Assignment)
  | observed(Observation)
  | returned(Return)
  | coverage(Report)
  | ignored(Ignored)

// `second_looks` are those of `patches` that some alert has seen once already.
pub data Assignment {
  id: Int,
  telescope: Text,
  ra: F64,
  dec: F64,
  start: Moment,
  end: Moment,
  patches: List<Text>,
  second_looks: List<Text>,
  alerts: List<Text>,
}

pub data Observation { id: Int, telescope: Text, patches: List<Text>, start: Moment, end: Moment }

// An assignment has ended without a look. Its patches are in the queue again, if they're needed.
pub data Return { id: Int, telescope: Text, patches: List<Text>, reason: Reason }

pub type Reason = clouded | failed | timed_out | unneeded | redirected | out_of_sight | stopped

// `covered` and `covered_twice` are probabilities, from 0 to 1.
pub data Report { alert: Text, revision: Int, retracted: Bool, covered: F64, covered_twice: F64 }

// A revision that's no newer than the one in use, or whose alert is retracted.
pub data Ignored { alert: Text, revision: Int, retracted: Bool }
