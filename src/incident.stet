// The incident records, as people and other programs read them.
import format
import json { Json }
import time
import ./blame { Stall }

pub data Incident { number: Int, at: Moment, event: format.Flat<Event> }

pub type Event = stall(StallRecord) | episode_set_aside(SetAside)

pub type Cause = stuck | crashed

pub data StallRecord {
  worker: Text,
  cause: Cause,
  episode: Text?,  // none if the worker never became ready
  stage: Text?,
  position: time.Seconds?,
  length: time.Seconds?,
  since_advance: time.Seconds?,
  allowed_wait: time.Seconds?,
  ending: Text,
  recent_output: List<Text>,
  diagnostics: List<Text>?,  // none if it wasn't asked
}

pub data SetAside { episode: Text, stalls: List<Stall> }

pub Incident is Json
pub Event is Json { tag = :member("kind") }

pub Incident is Shown {
  fn text(self) -> LogLine {
    summary: LogLine = match @event.value {
      :stall(stall) => match stall.episode {
        some(episode) => "{stall.worker} stalled on {episode} ({stall.cause})"
        none => "{stall.worker} never became ready"
      }
      :episode_set_aside(verdict) => "{verdict.episode} is set aside"
    }

    "incident {@number}: {summary}"
  }
}
