// Follows imports, of other scripts and of Python's library.
part of tracer

type Imports {
  modules: Modules,
  loaded: Set<Size> = Set(),       // The scripts whose top level has begun.
  loads: List<(Mark, Mark)> = [],  // Where each import began and ended.
}

fn Imports.new(scripts: [Script]) -> Imports {
  script_paths = scripts.map(script => [copy script.path] + script.other_paths)
  Imports { modules: Modules.new(script_paths, library_modules + file_modules) }
}

fn Tracer.import_module(edit self, dotted_name: Str, dots: Int) -> TermId {
  if dots == 0 and dotted_name is "datetime" | "time" { return @library(dotted_name) }
  importer = copy @scripts[@script()].path
  if dots > 0 { @found.members.add(importer.trim_suffix(".py")) }
  members = @earlier.members.union(@found.members)
  if @imports.modules.resolve(importer, dotted_name, dots, members) is some(module) {
    @found.members.extend(modules.members_in(module, dotted_name, dots))
    return @add_module(module)
  }

  if dots == 0 { @library(dotted_name) } else { unknown }
}

fn Tracer.add_module(edit self, module: Str) -> TermId {
  if @imports.modules.script(module) is some(script) {
    @found.imported.add(script)
    @found.importers.add(@script())
    @load(script)
  }

  @add_object(:module(module))
}

fn Tracer.module_member(edit self, module: Str, name: Str) -> TermId {
  if @imports.modules.script(module) is some(script)
      and @store.get(:variable(script, name)) is some(value) {
    return @latest(value)
  }

  inner = @imports.modules.submodule(module, name) else return unknown
  @found.members.add(inner)
  @add_module(inner)
}

// `from module import *`
fn Tracer.import_all(edit self, module: TermId) {
  names = match @object(module) {
    some(:module(path)) if @imports.modules.script(path) is some(script) =>
      @store.names_in([script])
    some(:library(prefix)) => (
      library_functions.keys() + clock_functions + object_functions
    ).filter_map(name => {
      name.strip_prefix("{prefix}.").map(rest => Text(rest.cut('.').0))
    })
    else => return @doubt_variables(@script())
  }

  for name in names {
    if not name.starts_with("_") { @assign_variable(name, @attribute(module, name)) }
  }
}
