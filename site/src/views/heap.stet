// The children tumbling out, and the coat that they leave behind.
import ../falling
import ../picture
import ../rules/outfit
import ../rules/stack { Tier }
import ../rules/tumble { faller, thrown }
import ../rules/vector { at }
import ./kids { Kids }
import ./paths

pub view Heap() {
  live progress = falling.progress
  live is_forward = picture.balance.shakiest().tilt() > 0.0
  live has_landed = @progress >= 1.0
  live hat_center =
    thrown(picture.skeleton.top.head, at(if @is_forward { -85.0 } else { 105.0 }, -5.0), @progress)
  live hat_spin = (@progress * 720.0).to_int_clamped(0, 720)

  <g class="heap">
    <path
      class="empty-coat"
      d={paths.outline(picture.outfit.coat)}
      transform="scale({1.0 + @progress * 1.2} {1.0 - @progress * @progress * 0.9})"
    />
    for tier in Tier.all {
      child = faller(picture.stack, tier, @is_forward, @progress)
      <g class="faller" transform={paths.placed(child.hips, child.spin)}>
        <Kids bodies={[child.body]} mood={if @has_landed { :dazed } else { :worried }}/>
        if @has_landed {
          <path
            class="dizzy"
            transform={paths.placed(child.body.head + at(0.0, 16.0))}
            d="M-11 0 a11 3.4 0 1 0 22 0 a11 3.4 0 1 0 -22 0"
          />
        }
      </g>
    }
    <path class="lost-hat" d={paths.outline(outfit.hat(@hat_center, @hat_spin))}/>
  </g>
}
