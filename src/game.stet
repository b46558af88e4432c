// A game, as it's saved. Every rider may see all of this.
import ../share/setup { Setup }

pub data Game { setup: Setup, host_id: Text, changed_at: Moment }
