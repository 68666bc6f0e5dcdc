// Why a request was refused. The client gets "ERR", the case's name and the explanation.
pub table Refusal | explanation: Str {
  unknown         | "that isn't a command"
  denied          | "begin with LOGIN, your role and a valid token"
  busy            | "try again later"
  args            | "wrong number of arguments"
  name            | "a name is 1 to 64 letters, digits, dots, dashes and underscores"
  code            | "a code is a number from 0 to 4294967295"
  interval        | "an interval is from 1000 to 600000 milliseconds"
  time            | "a time looks like 2026-09-01T06:30:00.250Z"
  order           | "the end has to be after the start"
  position        | "a latitude is from -90 to 90, and a longitude from -180 to 180"
  missing         | "that name isn't registered"
  site            | "that site isn't registered"
  signal          | "a signal is from -200 to 100 dBm"
  antenna         | "an antenna is a bearing from 0 to 359, or a dash"
  outside         | "each HIT has to be within the LISTENED that follows it"
  many            | "send a LISTENED after at most 5000 HITs"
  future          | "that time hasn't come yet, so check the receiver's clock"
  exists          | "that name is registered with other details, which AMEND can change"
  full            | "no more can be registered"
}
