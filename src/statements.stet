// One statement, and all that can happen to it. Other modules can't write its fields.
must only panic explicitly

import server/store
import ./rejection { Rejection }
import ./terms { Format, JobId, Person, PrinterName, TrayName }

pub data Job { id: JobId, printer: PrinterName }

pub type Fate =
  | waiting        // It's to be sent to a printer.
  | printing(Job)  // Its printer is connected, and has yet to report on it.
  | held(Job)      // It may have been sealed.
  | disputed(Job)  // The job was written off, but its printer then reported on it.
  | sealed(Job)
  | withdrawn  // A person took it out of the run.

pub fn Fate.is_final(self) -> Bool { self is :sealed(_) | :withdrawn }

// The job that is, or may turn out to be, the one that's mailed.
pub fn Fate.job(self) -> Job? {
  match self {
    :printing(job) | :held(job) | :disputed(job) | :sealed(job) => job
    :waiting | :withdrawn => none
  }
}

// The job whose envelope a person has to look for, if any.
pub fn Fate.job_to_check(self) -> Job? {
  match self {
    :held(job) | :disputed(job) => job
    :waiting | :printing(_) | :sealed(_) | :withdrawn => none
  }
}

// What the producer handed in. The digest of the pages tells a repeat from a different statement.
pub data Submission { tray: TrayName, needs: Format, bytes: Size, digest: [u8; 32] }

pub type Statement {
  pub readonly submission: Submission,
  pub readonly position: Size,  // Its place in the tray, from 1.
  pub readonly fate: Fate = :waiting,
  pub readonly decided_by: List<Person> = [],  // Who made each decision about it.
  // It has a stop. An index can only go by what's in the row.
  pub readonly is_stopped: Bool = false,
  pub readonly jams: Size = 0,  // Those counted against it since it was last resumed.
}
  // Sealed is sealed for good, and so is withdrawn.
  claim every method {
    if (old @fate).is_final() { @fate == old @fate }
  }

  // It takes a report or a decision to seal it.
  claim every method except [record, decide] {
    if @fate is :sealed(_) { @fate == old @fate }
  }

  // A statement that's held stays held or turns out to be sealed, unless a person decides.
  claim every method except [decide] {
    if old @fate is :held(_) | :disputed(_) { @fate is :held(_) | :disputed(_) | :sealed(_) }
  }

pub Statement is store.Row, Equal

pub fn Statement.new(submission: Submission, position: Size) -> Statement {
  Statement { submission, position }
}

pub fn Statement.deal(edit self, job: Job, capability: Format) {
  if @fate is not :waiting { panic("only a statement that's waiting can be dealt") }
  if @is_stopped { panic("a statement that's stopped can't be dealt") }
  if not capability.covers(@submission.needs) { panic("the printer can't do this statement") }
  @fate = :printing(job)
}

// Its printer is gone, or has passed over it, without saying what became of it.
pub fn Statement.lose_track(edit self) {
  :printing(job) = @fate else panic("only a statement that's printing can be lost")
  @fate = :held(job)
}

// Its printer has jammed, and won't seal it.
pub fn Statement.take_back(edit self) {
  if @fate is not :printing(_) { panic("only a statement that's printing can be taken back") }
  @fate = :waiting
}

pub fn Statement.stop(edit self) { @is_stopped = true }

pub fn Statement.resume(edit self) {
  @is_stopped = false
  @jams = 0
}

pub fn Statement.count_jam(edit self) { @jams += 1 }

// What a printer can say of a job.
pub type Report = sealed | unsure

// `job` is one of this statement's, but a report can come late, so it may not be the latest.
pub fn Statement.record(edit self, job: Job, report: Report) {
  // A printer's word seals the job that it still has, and no other.
  spec is_current = old @fate == :printing(job) or old @fate == :held(job)

  claim if is_current {
    @fate == if report is :sealed { :sealed(job) } else { :held(job) }
  }

  claim if not is_current and @fate is :sealed(_) { @fate == old @fate }

  // However late it comes, word that an envelope may exist stops another from being sent for.
  claim @fate is not :waiting

  match @fate {
    :printing(current) | :held(current) if current == job => {
      @fate = if report is :sealed { :sealed(job) } else { :held(job) }
    }
    // Its sheets were named for destruction, so the envelope may not exist any longer.
    :waiting => @fate = :disputed(job)
    :printing(_) | :held(_) | :disputed(_) | :sealed(_) | :withdrawn => {}
  }
}

// What a person can decide. Naming the job keeps a repeated decision from applying to a later hold.
pub type Decision = found(JobId) | reprint(JobId) | withdraw

pub fn Statement.decide(edit self, decision: Decision, person: Person) {
  // A person can always settle what's held, and can't touch what's printing or final.
  claim succeeds == match decision {
    :found(id) | :reprint(id) => old @fate is :held(job) | :disputed(job) and job.id == id
    :withdraw => old @fate is :waiting | :held(_) | :disputed(_)
  }

  claim if succeeds { @decided_by == old @decided_by + [person] } else { self == old self }
  claim if succeeds and @fate is :waiting {
    decision is :reprint(id) and (old @fate).job_to_check()?.id == id
  }

  @fate = match (decision, @fate.job_to_check()) {
    (:found(id), some(job)) if job.id == id => :sealed(job)
    (:reprint(id), some(job)) if job.id == id => :waiting
    (:withdraw, some(_)) => :withdrawn
    (:withdraw, none) if @fate is :waiting => :withdrawn
    else => fail Rejection.not_held
  }

  @decided_by.push(person)
}
