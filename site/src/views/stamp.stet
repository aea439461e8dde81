// The banker's rubber stamp, which comes down on the picture.
import ../rules/verdict { Verdict }
import ./report { StarRow }

pub view Stamp(verdict: Verdict) {
  <p
    class="stamp"
    class.approved={verdict is :approved(_)}
    class.tumbled={verdict is :tumbled}
    role="alert"
  >
    match verdict {
      :approved(stars) => {
        <b>"Adult"</b>
        <StarRow count={stars}/>
      }
      :refused => <b>"Irregular"</b>
      :tumbled => <b>"Three children"</b>
    }
  </p>
}
