// The run of days that a schedule is made for.
import ./tank { Day }
import ./water { Water }

pub data Season { opening: Water, days: List<Day> }
