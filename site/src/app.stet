import ./rules/road { deal }
import ./rules/trip { Trip }
import ./views/drive { Drive }

var current = Trip(deal(66))

view Page() {
  <Drive road={deal(66)} trip={@current} on.move={_ = @current.make(value)}/>
}
