import icons { Icon }
import ../rules/activity { Activity }

pub view ActivityIcon(activity: Activity) {
  <span class="activity-icon" data-kind={activity.kind}><Icon name={drawing(activity.id)}/></span>
}

pub table drawing(id: Str) -> icons.Drawing {
  "archery"  => icons.target
  "birds"    => icons.bird
  "camp"     => icons.tent
  "chess"    => icons.chess_knight
  "choir"    => icons.mic_vocal
  "circus"   => icons.ferris_wheel
  "climbing" => icons.mountain
  "cooking"  => icons.chef_hat
  "films"    => icons.popcorn
  "fossils"  => icons.bone
  "garden"   => icons.sprout
  "karate"   => icons.hand_fist
  "pottery"  => icons.amphora
  "riding"   => icons.trees
  "robots"   => icons.bot
  "running"  => icons.footprints
  "sailing"  => icons.sailboat
  "stars"    => icons.telescope
  "swimming" => icons.waves_ladder
  "ukulele"  => icons.guitar
  "woodwork" => icons.hammer
  else       => icons.sparkles
}
