//! Runs the built command.
use std::process::{Command, Output};

fn check(table: &str, brief: &str) -> Output {
    let demo = concat!(env!("CARGO_MANIFEST_DIR"), "/../../demo");
    Command::new(env!("CARGO_BIN_EXE_check-brief"))
        .current_dir(demo)
        .args([table, brief])
        .output()
        .unwrap()
}

#[test]
fn the_demo_prints_its_warnings_and_index() {
    let output = check("reporters.txt", "brief.txt");
    assert_eq!(
        String::from_utf8(output.stdout).unwrap(),
        include_str!("../../../demo/expected.txt")
    );
    assert_eq!(output.status.code(), Some(1));
}

#[test]
fn a_brief_that_cant_be_read_is_named() {
    let output = check("reporters.txt", "missing.txt");
    assert!(String::from_utf8(output.stderr)
        .unwrap()
        .starts_with("check-brief: missing.txt: "));
    assert_eq!(output.status.code(), Some(2));
}

#[test]
fn with_no_arguments_it_prints_its_usage() {
    let output = Command::new(env!("CARGO_BIN_EXE_check-brief"))
        .output()
        .unwrap();
    assert_eq!(output.stderr, b"usage: check-brief REPORTERS BRIEF\n");
    assert!(output.stdout.is_empty());
    assert_eq!(output.status.code(), Some(2));
}

#[test]
fn a_table_that_is_refused_is_named_with_the_reason() {
    let path = concat!(env!("CARGO_TARGET_TMPDIR"), "/conflicting.txt");
    std::fs::write(path, "S. Ct.|Sup. Ct.\nSup. Ct.\n").unwrap();
    let output = check(path, "brief.txt");
    assert_eq!(
        String::from_utf8(output.stderr).unwrap(),
        format!("check-brief: {path}: \"Sup. Ct.\" stands for two different reporters\n")
    );
    assert_eq!(output.status.code(), Some(2));
}

#[test]
fn ten_thousand_pages_are_indexed_exactly() {
    let mut brief = String::new();
    let mut expected = String::from("\nIndex of authorities\n\nCases\n");
    let prose = "The rule is settled, and the Court should apply it here.\n".repeat(15);
    for case in 1..=5_000 {
        let name = format!("United States v. Doe{case:04}");
        let full = format!("{name}, {case} U.S. 100 (1990)");
        brief += &format!("{full}. {prose}\x0cId. at 101. {prose} {name}, supra.\x0c");
        expected += &format!("{full} ... {}, {}\n", 2 * case - 1, 2 * case);
    }
    let path = concat!(env!("CARGO_TARGET_TMPDIR"), "/long.txt");
    std::fs::write(path, brief).unwrap();
    let output = check("reporters.txt", path);
    assert!(output.stdout == expected.as_bytes());
    assert_eq!(output.status.code(), Some(0));
}

#[test]
fn ten_thousand_pages_of_other_authorities_are_indexed_under_their_headings() {
    let mut brief = String::new();
    let (mut statutes, mut rules, mut works) = (String::new(), String::new(), String::new());
    for n in 1..=5_000 {
        let article = format!("Jo Doe, Torts, {n} Mich. L. Rev. 5 (1990)");
        brief += &format!("18 U.S.C. § {n}(a). Fed. R. Evid. {n}. {article}.\x0c");
        brief += &format!("See § {n}. See Rule {n}. Doe, {n} Mich. L. Rev. at 6.\x0c");
        let pages = format!("... {}, {}\n", 2 * n - 1, 2 * n);
        statutes += &format!("18 U.S.C. § {n} {pages}");
        rules += &format!("Fed. R. Evid. {n} {pages}");
        works += &format!("{article} {pages}");
    }
    let path = concat!(env!("CARGO_TARGET_TMPDIR"), "/others.txt");
    std::fs::write(path, brief + "U.S. Const. amend. IV.").unwrap();
    let expected = format!(
        "\nIndex of authorities\n\nConstitutions\nU.S. Const. amend. IV ... 10001\n\n\
         Statutes\n{statutes}\nRules and regulations\n{rules}\nOther authorities\n{works}"
    );
    let output = check("reporters.txt", path);
    assert!(output.stdout == expected.as_bytes());
    assert_eq!(output.status.code(), Some(0));
}

#[test]
fn ten_thousand_pages_of_dockets_under_one_name_are_told_apart() {
    let mut brief = String::new();
    let mut expected = String::from("\nIndex of authorities\n\nCases\n");
    for n in 1..=5_000 {
        let case = format!("Doe v. Roe, No. 20-{n}");
        brief += &format!("{case}, slip op. at 4 (D. Mass. 2020). Id. at 5.\x0c");
        brief += &format!("Doe, No. 20-{n}, slip op. at 6.\x0c");
        expected += &format!("{case} (D. Mass. 2020) ... {}, {}\n", 2 * n - 1, 2 * n);
    }
    let path = concat!(env!("CARGO_TARGET_TMPDIR"), "/dockets.txt");
    std::fs::write(path, brief).unwrap();
    let output = check("reporters.txt", path);
    assert!(output.stdout == expected.as_bytes());
    assert_eq!(output.status.code(), Some(0));
}
