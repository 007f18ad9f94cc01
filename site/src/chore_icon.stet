// The picture that stands for a chore.
import icons { Icon }
import ../../src/chore { Kind }

pub table drawing(kind: Kind) -> icons.Drawing {
  :dishes   => icons.utensils
  :cooking  => icons.cooking_pot
  :trash    => icons.trash_2
  :laundry  => icons.shirt
  :floors   => icons.brush_cleaning
  :bathroom => icons.bath
  :tidying  => icons.bed_double
  :pets     => icons.paw_print
  :garden   => icons.sprout
  :shopping => icons.shopping_basket
  :car      => icons.car
  :other    => icons.sparkles
}

pub view ChoreIcon(kind: Kind) {
  <span class="chore-icon"><Icon name={drawing(kind)}/></span>
}
