// Saves a request, a destination, an id and a value. Each has a type that's nowhere else.
import json { Json }
import local/batch_out { Plan, Run }

data Ask is Json { name: Text, count: Int = 0 }
data Shop is Json { name: Text, count: Int = 0 }
data Code is Json { name: Text, count: Int = 0 }
data Answer is Json { name: Text, count: Int = 0 }

data Job { plan: Plan<Ask, Shop, Code>, run: Run<Int, Text, Int, Answer> }
Job is Json { is_saved = true }

fn main() {
  for saved in Env.args() { Console.print(json.encode(json.decode_saved<Job>("{saved}"))) }
}
