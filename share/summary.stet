// What the charts and the log need to know about a callout.
import ./callout { Details }
import ./crew { Lack, Minutes }

// `minute` is none if there was never a full crew. `turnout` counts everyone who came.
pub data Verdict { minute: Minutes?, lack: Lack, turnout: Size }

pub data Summary { key id: Text, details: Details, verdict: Verdict }
