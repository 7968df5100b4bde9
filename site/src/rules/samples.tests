// Closed paths for the Earth and the Moon, which is notch 100 of the dial.
import ./flight { Launch }
import ./orbit { Orbit, Seed, close }
import ./shape { Look }
import ./worlds { Worlds }

pub table Sample | x: F64              | speed: F64          | period: F64 {
  four_petals    | -0.575              | -0.3979363090646965 | 6.33930380638487
  seven_petals   | -0.575              | -0.4980795053657954 | 12.617171776682513
  bean           | 0.55                | 1.091214385686648   | 5.872700118801458
  horseshoe      | -1.0981966011300002 | 0.18557553512038624 | 51.89451311888961
  wreath         | 0.8565410931603475  | 0.6389187659141198  | 11.315549055639083
  eight          | 1.1434589068396526  | -0.8750675437150872 | 6.065627351400374
  ring           | -0.575              | 1.8839342017218224  | 1.9130552953848308
}

pub fn Sample.seed(self) -> Seed {
  Seed { launch: Launch { x: @x, speed: @speed }, period: @period }
}

pub fn Sample.orbit(self) -> Orbit {
  close(Worlds.at(100), @seed()) else panic("{@name} should close")
}

pub fn Sample.look(self) -> Look { Look.of(@orbit()) }
