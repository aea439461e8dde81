// Keeps time for the banker's remarks, whose words may be up to a second behind the picture.
import ./interview
import ./picture
import ./rules/pacing { Sight, Speaker }
import ./rules/remarks { remark_on }
import ./visiting

live sight = Sight {
  visit: visiting.visits,
  ruling: interview.ruling,
  remark: picture.finding.map(finding => remark_on(finding, picture.standard)),
}

var speaker = Speaker(@sight, Clock.monotonic())

pub live remark = @speaker.saying

// He's proved to name the worst place in what he's seen. This checks that it's the picture on show.
tested claim if @remark is some(said) { picture.finding?.place == said.place }

task keep_up {
  restart on @sight

  loop {
    @speaker.look(@sight, Clock.monotonic())
    if not @speaker.is_behind() { return }

    await sleep(@speaker.time_to_wait(Clock.monotonic()))

    // A second is just five moments, so the next one may be due now too. It goes first, or he'd
    // speak of a picture that's gone before his words are drawn.
    if interview.is_performing { await sleep(0ms) }
  }
}
