// What a list tells its reader about a clash. The program never reads it back.
import io
import time
import ./clashes { Clash }
import ./trees { Place }

pub fn remark(clash: Clash, incoming: Place, existing: Place) -> Text {
  "{clash.describe()}; source {size_and_date(incoming)}; target {size_and_date(existing)}"
}

fn size_and_date(place: Place) -> Text {
  files = place.all_stats().filter(stat => stat.kind is :file)
  latest = (files.map(file => file.modified).max() else place.existing().modified).moment()
  clock = time.time_of_day(latest)
  date = "{time.date(latest)} {clock.hour.zero_pad(2)}:{clock.minute.zero_pad(2)} UTC"
  "{files.sum(file => file.size)} bytes, {date}"
}
