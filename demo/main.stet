// Explains why a package manager can't install an app, from the steps that its solver recorded.

import argument { Block, Derivation }

fn main() {
  explanation = argument.explain(solver_log(), "goal")
  Console.print(explanation.prose(width: 80))
  Console.print("")
  Console.print(explanation.outline())
}

fn solver_log() -> Derivation {
  var log = Derivation()
  log.routine_rule("requires", "")
  log.rule("conflict", "as only one version can be installed")
  log.rule("cases", "as every choice fails")

  log.fact("app-web", "the app needs web 1 or web 2")
  log.fact("app-db", "the app needs db 3")
  log.fact("db-pool", "db 3 needs pool 2")
  log.fact("pool-tls", "pool 2 needs tls 2")
  log.fact("web1-tls", "web 1 needs tls 1")
  log.fact("web2-http", "web 2 needs http 4")
  log.fact("http-tls", "http 4 needs tls 3")

  // This was a dead end, so it's dropped.
  log.fact("app-fonts", "the app needs fonts 5")
  log.step("fonts", "fonts 5 is installed", "requires", ["app-fonts"])

  log.assumption("web1", "we choose web 1")
  log.step("pool", "pool 2 is installed", "requires", ["app-db", "db-pool"])
  log.step("tls2", "tls 2 is installed", "requires", ["pool", "pool-tls"])
  log.step("tls1", "tls 1 is installed", "requires", ["web1", "web1-tls"])
  log.step("clash1", "there is a conflict", "conflict", ["tls1", "tls2"])

  // After backtracking, the solver worked out tls 2 again. The argument derives it once.
  log.assumption("web2", "we choose web 2")
  log.step("tls2-again", "tls 2 is installed", "requires", ["pool", "pool-tls"])
  log.step("http", "http 4 is installed", "requires", ["web2", "web2-http"])
  log.step("tls3", "tls 3 is installed", "requires", ["http", "http-tls"])
  log.step("clash2", "there is a conflict", "conflict", ["tls3", "tls2-again"])

  log.step("goal", "the app can't be installed", "cases", ["app-web"], blocks: [
    Block { assuming: ["web1"], shows: "clash1" },
    Block { assuming: ["web2"], shows: "clash2" },
  ])

  log
}
