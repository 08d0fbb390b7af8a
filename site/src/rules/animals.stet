// The twelve animals of the zodiac, in the legend's order.
import json { Json }

pub type Build = small | medium | big

pub table Animal | label: Str | build: Build {
  rat            | "Rat"      | :small
  ox             | "Ox"       | :big
  tiger          | "Tiger"    | :big
  rabbit         | "Rabbit"   | :small
  dragon         | "Dragon"   | :big
  snake          | "Snake"    | :small
  horse          | "Horse"    | :big
  goat           | "Goat"     | :medium
  monkey         | "Monkey"   | :medium
  rooster        | "Rooster"  | :small
  dog            | "Dog"      | :medium
  pig            | "Pig"      | :medium
}

pub Animal is Json
