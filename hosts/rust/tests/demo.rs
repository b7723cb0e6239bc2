use std::process::Command;

fn session(commands: &str) -> String {
    let output = Command::new(env!("CARGO_BIN_EXE_debugger")).args(commands.split(' ')).output().unwrap();
    assert!(output.status.success());
    String::from_utf8(output.stdout).unwrap()
}

#[test]
fn the_readmes_session_prints_what_it_says() {
    assert_eq!(
        session("break:9:1 continue over out over into out continue"),
        "\
continue  thread 1 hit a breakpoint at compound:9  rest = compound(years - 1)
over      thread 1 stepped at compound:10  rest + rest / 20
out       thread 1 stepped at payout:2  balance = compound(years)
over      thread 1 stepped at payout:3  fee = one_percent(balance)
into      thread 1 stepped at one_percent:13  amount / 100
out       thread 1 stepped at payout:4  balance - fee
continue  the program ended with {1: 1091, 2: 1262}
"
    );
}

#[test]
fn a_breakpoint_set_in_an_inlined_call_stops_the_thread_on_its_calling_line() {
    assert_eq!(
        session("break:2:1 continue over break:13 continue continue"),
        "\
continue  thread 1 hit a breakpoint at payout:2  balance = compound(years)
over      thread 1 stepped at payout:3  fee = one_percent(balance)
continue  thread 1 hit a breakpoint at one_percent:13  amount / 100
continue  thread 2 hit a breakpoint at one_percent:13  amount / 100
"
    );
}

#[test]
fn each_thread_stops_on_the_calling_line_and_then_in_the_inlined_call() {
    assert_eq!(
        session("break:3 break:13 continue continue continue continue continue"),
        "\
continue  thread 1 hit a breakpoint at payout:3  fee = one_percent(balance)
continue  thread 1 hit a breakpoint at one_percent:13  amount / 100
continue  thread 2 hit a breakpoint at payout:3  fee = one_percent(balance)
continue  thread 2 hit a breakpoint at one_percent:13  amount / 100
continue  the program ended with {1: 1091, 2: 1262}
"
    );
}

#[test]
fn following_a_thread_holds_the_other_until_the_following_stops() {
    assert_eq!(
        session("break:2 continue follow:1 over over held unfollow continue held continue"),
        "\
continue  thread 1 hit a breakpoint at payout:2  balance = compound(years)
over      thread 1 stepped at payout:3  fee = one_percent(balance)
over      thread 1 stepped at payout:4  balance - fee
held      thread 2 is held for breakpoint 1 at payout:2  balance = compound(years)
continue  thread 2 hit a breakpoint at payout:2  balance = compound(years)
held      no thread is held
continue  the program ended with {1: 1091, 2: 1262}
"
    );
}

#[test]
fn steps_go_to_the_followed_thread_and_not_to_the_last_one_shown() {
    assert_eq!(
        session("break:2 break:2 continue follow:1 continue held follow:2 over over"),
        "\
continue  thread 1 hit a breakpoint at payout:2  balance = compound(years)
continue  thread 1 exited
held      thread 2 is held for breakpoint 1 and breakpoint 2 at payout:2  balance = compound(years)
over      thread 2 hit a breakpoint (step canceled) at payout:2  balance = compound(years)
over      thread 2 stepped at payout:3  fee = one_percent(balance)
"
    );
}

#[test]
fn a_breakpoint_stops_no_thread_while_it_is_switched_off() {
    assert_eq!(
        session("break:10 break:4 continue off:1 continue on:1 continue"),
        "\
continue  thread 1 hit a breakpoint at compound:10  rest + rest / 20
continue  thread 1 hit a breakpoint at payout:4  balance - fee
continue  thread 2 hit a breakpoint at compound:10  rest + rest / 20
"
    );
}

#[test]
fn a_hit_that_was_held_is_shown_though_its_breakpoint_is_off() {
    assert_eq!(
        session("break:2 continue follow:1 over off:1 over unfollow continue continue"),
        "\
continue  thread 1 hit a breakpoint at payout:2  balance = compound(years)
over      thread 1 stepped at payout:3  fee = one_percent(balance)
over      thread 1 stepped at payout:4  balance - fee
continue  thread 2 hit a breakpoint at payout:2  balance = compound(years)
continue  the program ended with {1: 1091, 2: 1262}
"
    );
}
