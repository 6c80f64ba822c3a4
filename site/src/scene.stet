// Paints the state of play, from back to front. Both views are painted by this one function.
import browser
import ./camera { Camera }
import ./lens { Picture }
import ./paint/figures
import ./paint/ground
import ./paint/shapes { Pen }
import ./paint/sky
import ./play

pub fn paint(pen: Pen, camera: Camera, picture: Picture) {
  pen.line_cap = :round
  pen.line_join = :round
  sky.paint(pen, camera, play.game.shift.spin)
  for miner in play.game.shift.crew { figures.paint_reach(pen, camera, miner) }
  ground.paint(pen, camera, play.game.rock.hollows)
  for sack, pocket in play.game.shift.pockets {
    if play.game.sacks[sack] == :buried { ground.paint_pocket(pen, camera, pocket) }
  }

  paint_crew(pen, camera, picture)
}

fn paint_crew(pen: Pen, camera: Camera, picture: Picture) {
  orders = play.game.open_orders()
  for miner in play.game.shift.crew {
    wanted = orders.filter(order => order.miner == miner).map(order => order.ore)
    figures.paint_miner(pen, camera, miner, if wanted.is_empty() { :idle } else { :ready })
    if picture == :large { figures.paint_name(pen, camera, miner, wanted) }
  }
}
