import server/scenarios

// Sets a scene in which the real main can be started any number of times, on one simulated disk.
pub fn on_a_new_machine(scene: fn()) {
  scenarios.run(main, autostart: false, settings: ["HOME=/home/me"], scene)
}
