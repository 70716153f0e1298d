// The one way in which a request is turned down, whichever rule it breaks.

// The request doesn't suit the map, which is left as it was. `reason` is shown to the user.
pub data Refused { reason: Text }
