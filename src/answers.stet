// Remembers each time that she has let another version of the file be replaced, so that undoing a
// review can take that back.
import ./manuscript { Fingerprint }

// How many changes she had made when she answered, and which version a save could replace until
// then.
pub data Answer { change_count: Size, earlier_base: Fingerprint }

// `saved_count` is the number of changes at the last save, and `since_save` is in order.
pub type Answers { saved_count: Size = 0, pub readonly since_save: List<Answer> = [] }

// A save settles all of her answers so far, and the reviews that they ended.
pub fn Answers.after_save(change_count: Size) -> Answers { Answers { saved_count: change_count } }

pub fn Answers.new() -> Answers { Answers {} }

pub fn Answers.add(edit self, answer: Answer) { @since_save.push(answer) }

// Forgets her answers from the change with this number on, and returns the version that a save
// could replace before them. Returns none if that change is saved, or there are no such answers.
pub fn Answers.take_back(edit self, number: Size) -> Fingerprint? {
  if number <= @saved_count { return none }
  first = try @since_save.find_where(answer => answer.change_count >= number)
  earlier_base = @since_save[first].earlier_base
  @since_save.truncate(first)
  earlier_base
}
