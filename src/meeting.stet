// A meeting as it's saved. A form shows the message that follows each `where`.
import json { Json }
import ../share/closing_time
import ../share/majority { Majority }
import ../share/shares { Shares }

pub type Name = Text
  where not it.is_blank() and it.char_count() <= 100, "Enter a name of up to 100 characters."

pub type Title = Text
  where not it.is_blank() and it.char_count() <= 150, "Enter a title of up to 150 characters."

pub type Wording = Text where it.char_count() <= 4_000, "Keep this to 4,000 characters."

// The percentage of the register's shares that has to take part.
pub type Quorum = Int where 1 <= it <= 100, "Enter a percentage from 1 to 100."

pub data Details { title: Title, notice: Wording = "", closes_at: Moment, quorum: Quorum = 50 }

// What a resolution proposes, and the majority that it needs.
pub data Motion { title: Title, wording: Wording = "", majority: Majority = Majority {} }
pub data Resolution { key id: Text, motion: Motion }

// The name is the one that the shares are held in, which may be a trust's or a company's.
pub data Holding { name: Name, shares: Shares }

pub type Stage = draft | open | closed(at: Moment)

pub data Meeting {
  details: Details,
  stage: Stage = :draft,
  resolutions: List<Resolution> = [],
  register: Map<Text, Holding> = Map(),  // by the holder's id, which is their account's if any

  // This goes up with each edit, so nobody opens or deletes a draft that they haven't seen.
  revision: Int = 0,

  // When the holders were warned that the voting may close early, unless it's been extended since.
  warned_at: Moment? = none,

  // The closing time that it opened with, if it has been extended.
  extended_from: Moment? = none,

  // The ids of those who were disabled during the voting. It's complete once that has closed.
  disabled_holders: Set<Text> = Set(),

  // The ids of those on the register who have no account.
  paper_holders: Set<Text> = Set(),

  // This is none for a draft, and for a meeting that opened before such times were recorded.
  opened_at: Moment? = none,
}

pub type FormAction = recorded | replaced | withdrawn

// An entry in a meeting's record of forms. It has the secretary's name as it was at the time.
pub data FormChange { holder_id: Text, action: FormAction, at: Moment, secretary_name: Text }

pub FormChange is Json  // The results send all of it.

pub fn Meeting.total_shares(self) -> Size { @register.values().sum(it => it.shares) }

pub fn Meeting.takes_votes(self, now: Moment) -> Bool {
  @stage is :open and now < @details.closes_at
}

// Whether its closing time has come, though it hasn't been marked as closed yet.
pub fn Meeting.is_overdue(self, now: Moment) -> Bool {
  @stage is :open and now >= @details.closes_at
}

pub const warning_period = 24h

// The time that a standing warning gave the holders.
pub fn Meeting.may_close_from(self) -> Moment? { (try @warned_at) + warning_period }

pub fn Meeting.has_time_to_warn(self, now: Moment) -> Bool {
  now + warning_period < @details.closes_at
}

// Returns what the secretary has to do before the voting can open, or none if it's ready.
pub fn Meeting.obstacle_to_opening(self, now: Moment) -> Text? {
  if @resolutions.is_empty() { return "Add a resolution first." }
  if @register.size == 0 { return "Put the holders on the register first." }
  if @details.closes_at <= now { return "The closing time has passed. Set a later one first." }

  // An earlier release may have saved such a time.
  if closing_time.is_too_far(@details.closes_at) { return closing_time.too_far }
  none
}
