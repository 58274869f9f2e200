//! Checks one brief, printing each warning as it's found and then the index of authorities.
//! Exits with 0 if there were no warnings, 1 if there were some, and 2 if it couldn't check.
use std::error::Error;
use std::fs::{self, File};
use std::io::{self, BufRead, BufReader, Write};
use std::process::ExitCode;
use stet_citations::{Reporter, Resolver, Warning};

fn main() -> ExitCode {
    let args: Vec<String> = std::env::args().skip(1).collect();
    let [table, brief] = args.as_slice() else {
        eprintln!("usage: check-brief REPORTERS BRIEF");
        return ExitCode::from(2);
    };
    match check(table, brief, &mut io::stdout().lock()) {
        Ok(0) => ExitCode::SUCCESS,
        Ok(_) => ExitCode::from(1),
        Err(error) => {
            eprintln!("check-brief: {error}");
            ExitCode::from(2)
        }
    }
}

/// Returns the number of warnings.
fn check(
    table_path: &str,
    brief_path: &str,
    out: &mut impl Write,
) -> Result<usize, Box<dyn Error>> {
    let table = fs::read_to_string(table_path).map_err(|e| format!("{table_path}: {e}"))?;
    let mut resolver =
        Resolver::new(&parse_table(&table)).map_err(|e| format!("{table_path}: {e}"))?;
    let mut brief =
        BufReader::new(File::open(brief_path).map_err(|e| format!("{brief_path}: {e}"))?);

    let mut warnings = 0;
    let mut line = String::new();
    while brief
        .read_line(&mut line)
        .map_err(|e| format!("{brief_path}: {e}"))?
        > 0
    {
        warnings += print_warnings(&resolver.push(&line)?.warnings, out)?;
        line.clear();
    }
    let ending = resolver.finish()?;
    warnings += print_warnings(&ending.findings.warnings, out)?;

    writeln!(out, "\nIndex of authorities")?;
    let mut group = None;
    for authority in &ending.index {
        if group.replace(&authority.group) != Some(&authority.group) {
            writeln!(out, "\n{}", authority.group)?;
        }
        let pages: Vec<String> = authority.pages.iter().map(i64::to_string).collect();
        writeln!(out, "{authority} ... {}", pages.join(", "))?;
    }
    Ok(warnings)
}

fn print_warnings(warnings: &[Warning], out: &mut impl Write) -> io::Result<usize> {
    for Warning { span, problem } in warnings {
        writeln!(
            out,
            "page {}, line {}: {problem}",
            span.start.page, span.start.line
        )?;
    }
    Ok(warnings.len())
}

/// Each line has an abbreviation, and then any variants of it, separated by `|`.
fn parse_table(text: &str) -> Vec<Reporter> {
    let lines = text.lines().filter(|line| !line.trim().is_empty());
    lines
        .map(|line| {
            let mut variants: Vec<String> =
                line.split('|').map(|part| part.trim().to_owned()).collect();
            Reporter {
                abbreviation: variants.remove(0),
                variants,
            }
        })
        .collect()
}
