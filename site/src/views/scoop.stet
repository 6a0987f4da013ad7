import icons { Icon }
import ../rules/lineup { Flavor }

// A cone in a flavor's color, to go beside its name.
pub view Scoop(flavor: Flavor) {
  <span class="scoop" style.background-color={flavor.color}>
    <Icon name={icons.ice_cream_cone}/>
  </span>
}
