// What a run has to tell. The simulation makes these, and the transcript prints them.
import /src/messages { Reading }
import /src/versions { Key, Region, Version }
import ./outages { Fault }
import ./script { StepId }
import ./status { Status }

pub type Entry =
  | read(Read)          // by a drawn client
  | step(FinishedStep)  // of a script
  | began(Fault)
  | ended(Fault)
  | statuses(List<Status>)
  | calm
  | settled

// `time` is the one that the script gives.
pub data FinishedStep { id: StepId, time: Duration, answer: Answer }

pub type Answer =
  | wrote(by: Text, Version)
  | read(Read)
  | moved(by: Text, from: Region, to: Region)
  | kept(Key, by_region: List<List<Version>>)

pub data Read { by: Text, region: Region, reading: Reading, withheld: Withheld?, began_again: Bool }

// A write that a read would have shown without its cause, had each shard simply answered with its
// newest version. Only a script's read names that cause.
pub data Withheld { write: Version, cause: Version? = none }
