// The incident records, as people and other programs read them.
import format
import json { Json }
import time
import ./blame { Dropped, Stall, Strike }

pub data Incident { number: Int, at: Moment, event: format.Flat<Event> }

pub type Event =
  | stall(StallRecord)
  | episode_set_aside(SetAside)
  | worker_blamed(Blamed)
  | worker_retired(Retired)
  | worker_suspended(Suspended)
  | worker_resumed(Resumed)
  | outage_began(OutageBegan)
  | outage_ended(OutageEnded)

pub type Cause = stuck | crashed

pub data StallRecord {
  worker: Text,
  cause: Cause,
  episode: Text?,  // none if the worker never became ready
  stage: Text?,
  position: time.Seconds?,
  length: time.Seconds?,
  since_advance: time.Seconds?,
  allowed_wait: time.Seconds?,
  ending: Text,
  recent_output: List<Text>,
  diagnostics: List<Text>?,  // none if it wasn't asked
}

pub data SetAside { episode: Text, stalls: List<Stall> }
pub data Blamed { worker: Text, strike: Strike }
pub data Retired { worker: Text, strikes: List<Strike> }
pub data Suspended { worker: Text, dropped_stalls: List<Dropped> }
pub data Resumed { worker: Text }
pub data OutageBegan { workers: List<Text> }
pub data OutageEnded { worker: Text }  // the one that finished the canary or an episode

pub Incident is Json
pub Event is Json { tag = :member("kind") }

pub Incident is Shown {
  fn text(self) -> LogLine {
    summary: LogLine = match @event.value {
      :stall(stall) => match stall.episode {
        some(episode) => "worker {stall.worker} stalled on {episode} ({stall.cause})"
        none => "worker {stall.worker} never became ready"
      }
      :episode_set_aside(verdict) => "episode {verdict.episode} is set aside"
      :worker_blamed(verdict) => "worker {verdict.worker} is blamed for {verdict.strike.episode}"
      :worker_retired(verdict) => "worker {verdict.worker} is retired"
      :worker_suspended(change) => "worker {change.worker} is suspended"
      :worker_resumed(change) => "worker {change.worker} is resumed"
      :outage_began(_) => "an outage has begun"
      :outage_ended(_) => "the outage is over"
    }

    "incident {@number}: {summary}"
  }
}
