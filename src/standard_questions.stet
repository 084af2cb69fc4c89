// The questions that a new home starts with.
import ../share/topics { Topic }
import ./state { Choices, Heading, Question, Wording }

fn ask(topic: Topic, heading: Heading, wording: Wording, take choices: Choices) -> Question {
  Question { topic, heading, wording, choices }
}

pub const all: List<Question> = [
  ask(:mornings, "Waking", "When do you like to wake up?", [
    "Before 7", "Between 7 and 8", "Between 8 and 9", "After 9",
  ]),
  ask(:mornings, "First drink", "What would you like to drink first thing?", [
    "Tea", "Coffee", "Juice", "Water",
  ]),
  ask(:mornings, "Breakfast", "What do you like for breakfast?", [
    "Porridge", "Toast", "Cereal", "Something cooked",
  ]),
  ask(:mornings, "Getting dressed", "How do you like to dress for the day?", [
    "Smartly",
    "For comfort",
    "It depends on the day",
  ]),
  ask(:meals, "Company at meals", "Who do you like to eat with?", [
    "A big table", "One or two friends", "On my own",
  ]),
  ask(:meals, "Main meal", "When do you like your main meal?", [
    "At midday", "In the evening", "I don't mind",
  ]),
  ask(:meals, "Treats", "What's your idea of a treat?", [
    "Cake or biscuits", "Chocolate", "Fruit", "Cheese", "A small drink",
  ]),
  ask(:days, "Music", "What music do you like to hear?", [
    "Classical", "Jazz and swing", "Pop and rock", "Hymns", "Folk and country", "I prefer quiet",
  ]),
  ask(:days, "Afternoons", "How do you like to spend an afternoon?", [
    "In a group activity",
    "Reading or puzzles",
    "Television or radio",
    "Having a nap",
  ]),
  ask(:days, "Fresh air", "How often do you like to go outside?", [
    "Every day", "When it's fine", "I'd rather stay in",
  ]),
  ask(:days, "Animals", "How do you feel about visiting animals?", [
    "I love them", "From a distance", "Keep them away",
  ]),
  ask(:care, "Washing", "How do you like to wash?", ["A bath", "A shower", "At the basin"]),
  ask(:care, "Personal care", "Who would you like to help you wash and dress?", [
    "A woman", "A man", "I don't mind",
  ]),
  ask(:care, "When upset", "What helps when you're upset?", [
    "Talking it over", "A hand to hold", "Something to do", "Time alone",
  ]),
  ask(:care, "Bedroom door", "How do you like your door in the daytime?", [
    "Open", "Ajar", "Closed",
  ]),
  ask(:evenings, "Bedtime", "When do you like to go to bed?", [
    "Before 8", "Between 8 and 10", "After 10",
  ]),
  ask(:evenings, "Last drink", "What would you like to drink last thing?", [
    "Cocoa", "Warm milk", "Tea", "Nothing",
  ]),
  ask(:evenings, "Light at night", "How dark do you like your room at night?", [
    "Fully dark", "A night light", "Curtains open",
  ]),
]
