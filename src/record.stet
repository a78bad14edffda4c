// All that has to survive a restart. The rest of the board is worked out from it.
import json { Json }
import ./drill { Drill }
import ./reports { Inbox }

pub data Record { drill: Drill, inbox: Inbox }

pub Record is Json { is_saved = true }

pub fn Record.new() -> Record { Record { drill: Drill.new(), inbox: Inbox.new() } }
