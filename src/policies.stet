// The options of `move`.
import cli
import ./outages { Patience }
import ./ranges { Count, Span }

pub data Policy is cli.Cli {
  freeze_limit: Span = 30s,  // the longest that a freeze may last
  passes: Count = 10,        // give up on a group after N passes
  freezes: Count = 3,        // or after N freezes that had to be lifted
  pause: Span = 10s,         // how long to wait between a group's passes
  outage_limit: Span = 1h,   // how long to wait for a system that's down
  stop_after: Span?,         // stop the whole move after this long
}

pub fn Policy.patience(self) -> Patience { Patience { pause: @pause, limit: @outage_limit } }
