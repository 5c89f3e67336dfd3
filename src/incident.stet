// The incident records, as people and other programs read them.
import format
import json { Json }
import time

pub data Incident { number: Int, at: Moment, event: format.Flat<Event> }

pub type Event = stall(StallRecord)

pub type Cause = stuck | crashed

pub data StallRecord {
  worker: Text,
  cause: Cause,
  episode: Text?,  // none if the worker never became ready
  stage: Text?,
  position: time.Seconds?,
  length: time.Seconds?,
  since_advance: time.Seconds?,
  allowed_wait: time.Seconds?,
  ending: Text,
  recent_output: List<Text>,
  diagnostics: List<Text>?,  // none if it wasn't asked
}

pub Incident is Json
pub Event is Json { tag = :member("kind") }
