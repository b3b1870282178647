// The plan that's on the page.
import ../rules/examples { Example }

pub var plan = Example.creek.plan()
