// What the charts and the log need to know about a callout.
import ./callout { Details }
import ./crew { Lack, Minutes }

// `minute` is none if there was never a full crew. `turnout` counts everyone who came.
pub data Verdict { minute: Minutes?, lack: Lack, turnout: Size }

// One that was recorded by mistake is in the log, and left off the chart.
pub data Summary { key id: Text, details: Details, verdict: Verdict, is_mistake: Bool = false }
