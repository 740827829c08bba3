// Stands in for the part of std/tasks that the package calls. It's checked, and never run.

pub type Notify { id: Int }
pub type UnitId { id: Int }
pub type WaitEnd = woke | timed_out | canceled | malformed

pub fn Notify.new() -> Notify { Notify { id: 0 } }

pub fn Notify.wake_all(self) {}

pub fn Notify.wait(self) -> WaitEnd { :woke }

pub fn current_unit() -> UnitId { UnitId { id: 0 } }

pub fn UnitId.has_ended(self) -> Bool { @id > 0 }

pub fn sleep(_time: Duration) -> WaitEnd { :woke }

pub fn may_wait() -> Bool { true }

pub fn is_canceled() -> Bool { false }

pub inline fn limit_waits(_duration: Duration, work: fn()) { work() }
