// The operator's config file, which names the sources and the services.
import json { Json }
import ./expressions

pub data Config is Json { sources: Map<SourceName, Source>, services: Map<ServiceName, Service> }

pub data Source is Json { file: Path }

pub data Service is Json {
  folder: Path,
  files: Map<FileName, Path> where not it.is_empty(), "must have at least one file",
}

pub type SourceName = Text
  where expressions.is_name(it), "must be letters, digits and _, and not one of a template's words"

pub type ServiceName = Text where is_service_name(it), "must be letters, digits, - and _"

pub type FileName = Text
  where is_plain_path(it), "must be a path inside the folder, with no . or .."

fn is_service_name(name: Str) -> Bool {
  not name.is_empty() and name.bytes.all(c => c == '-' or expressions.name_bytes.has(c))
}

// Such a path has one spelling, so two files with different names are different files.
fn is_plain_path(path: Str) -> Bool {
  not path.has(0) and path.split('/').all(part => part is not "" | "." | "..")
}

// The template for each file, by the text of its path.
pub fn Service.layout(self) -> Map<Text, Text> {
  Map.of_pairs(@files.map((name, template) => (name, template.display())))
}
