// Says how long ago something was. Stet's RelativeTime would title it in the browser's zone.
import locale
import ../../share/czech_time

pub view TimeAgo(at: Moment) {
  var now = Clock.now()

  task keep_up {
    loop {
      await sleep(1m)
      @now = Clock.now()
    }
  }

  // The device's clock may be behind the server's.
  <time datetime="{at}" title={czech_time.date_and_time(at)}>
    {locale.relative_time(min(at, @now), @now)}
  </time>
}
