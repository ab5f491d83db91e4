// Compresses tiny packets one at a time, with a few Huffman tables that fit in the nearest cache.
//
//     var trainer = Trainer.new()
//     for sample in samples { trainer.add(sample) }
//     model = trainer.train(budget: 16 * 1024)
//
//     wire_size = model.encode(packet, edit wire)
//     packet_size = model.decode(wire[..wire_size], edit received)
//
// For a packet with several messages, `add_bundle` and `encode_bundle` take where those start.
// A model from `train_tagged` marks its packets, so that they aren't taken for another model's.

pub module

import ./coding/model
import ./coding/starts
import ./training/trainer

pub type Trainer = trainer.Trainer
pub type BudgetTooSmall = trainer.BudgetTooSmall
pub type InvalidTag = trainer.InvalidTag

pub type Model = model.Model
pub type Tag = model.Tag
pub type DecodeError = model.DecodeError
pub type LoadError = model.LoadError

pub type InvalidStarts = starts.InvalidStarts
