// Saves a shipment's papers as a new folder, which appears whole or not at all.
import file_trees { TreeWriter }
import system
import ./consignment { Consignment }
import ./papers/customs
import ./papers/invoice
import ./papers/manifest
import ./papers/marks
import ./papers/packing_list
import ./papers/summary
import ./shipment { Shipment, Voyage }

// Fails if anything has that name. Old papers could end up among the new, and even an empty folder
// would lose its group and access list.
pub fn save(shipment: Shipment, folder: Path) {
  // It writes only through a save that can't replace anything, even a folder that's made meanwhile.
  claim never uses files except [file_trees.save_tree_with, TreeWriter.add_file]
  claim before file_trees.save_tree_with(_, asked, _) {
    not asked.allow_empty_target and not asked.replace_target
  }

  consignments = consignment.separate(shipment)
  manifests = manifest.gather(consignments)
  options = system.TreeOptions {
    max_total_bytes: Size.largest(),
    max_entries: Size.largest(),
    mode: 0o666,
  }

  file_trees.save_tree_with(folder, options, (edit tree) => {
    for each in consignments { add_customer_papers(edit tree, shipment.voyage, each) }
    add_paper(edit tree, "forwarder/summary.txt", summary.render(shipment, manifests))
    for container in shipment.containers {
      text = manifest.render(shipment.voyage, container, manifests[container.number])
      add_paper(edit tree, "forwarder/manifest-{container.number}.txt", text)
    }

    if shipment.containers.any(container => container.shared_pallet_count() > 0) {
      tree.add_file("forwarder/shared-pallet-marks.txt", add => marks.write_shared(shipment, add))
    }
  })
}

// This is given nothing about any other customer.
fn add_customer_papers(edit tree: TreeWriter, voyage: Voyage, own: Consignment) {
  folder = "customers/{own.customer.id}"
  add_paper(edit tree, "{folder}/invoice.txt", invoice.render(voyage, own))
  add_paper(edit tree, "{folder}/packing-list.txt", packing_list.render(voyage, own))
  add_paper(edit tree, "{folder}/customs.txt", customs.render(voyage, own))
  tree.add_file("{folder}/marks.txt", add => marks.write(voyage, own, add))
}

fn add_paper(edit tree: TreeWriter, name: Str, text: Str) { tree.add_file(name, add => add(text)) }
