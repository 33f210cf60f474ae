// Makes a component's callbacks call back into it at every opportunity, and checks each outcome
// against a policy that allows, defers or refuses such calls.

pub module

import ./core/component
import ./core/policy

pub trait Component = component.Component
pub type Reply<Answer> = component.Reply<Answer>
pub type Event<C: Component> = component.Event<C>
pub type Treatment = policy.Treatment
