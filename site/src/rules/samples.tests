import ./run { Run }
import ./shift { Kind, Order, Push, Shift, Shove, Wind }
import ./tracks { Siding }
import ./units { meter }

pub fn order_at_200(siding: Siding, wagons: List<Kind>) -> Order {
  Order { siding, engine: 200 * meter, wagons }
}

pub fn run_of(wagons: [(Kind, Siding, Push)], orders: List<Order> = [], wind: Wind = :calm) -> Run {
  shift = Shift { wind, arrivals: wagons.map(wagon => wagon.0), orders }
  Run(shift, wagons.map(((_, siding, push)) => Shove { siding, push }))
}
