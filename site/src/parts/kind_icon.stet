import icons { Icon }
import ../book/workday { Kind }

pub view KindIcon(kind: Kind) {
  <span class="kind kind-{kind.name}">
    match kind {
      :road => <Icon name={icons.route}/>
      :ditch => <Icon name={icons.droplets}/>
      :firebreak => <Icon name={icons.flame}/>
      :other => <Icon name={icons.hammer}/>
    }
  </span>
}
